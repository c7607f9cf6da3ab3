// cgo compiles only the C files beside the Go ones.
#include "lib/borderpost_rt.c"
#include "lib/borderpost_try.c"
