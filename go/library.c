#include "lib/lockers_rt.c"
#include "lib/lockers_try.c"
