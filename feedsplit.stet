// Cuts one enormous XML feed into small standalone documents.

pub module

import ./xml/fault

pub type Problem = fault.Problem
pub type Fault = fault.Fault
