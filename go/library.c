#include "lib/feedsplit_rt.c"
#include "lib/feedsplit_try.c"
