test can_carry_or_omit {
  "name", "hotel"   => true
  "région", "hotel" => true
  "hotel", "flat"   => true
  "hotel", "hotel"  => false
  "g:name", "hotel" => false
  "", "hotel"       => false
  "1st", "hotel"    => false
  " name", "hotel"  => false
}
