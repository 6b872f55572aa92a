#include "lib/toprank_rt.c"
#include "lib/toprank_try.c"
