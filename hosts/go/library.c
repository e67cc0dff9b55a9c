#include "lib/commuter_rt.c"
#include "lib/commuter_try.c"
