// cgo compiles only the C files that are beside the Go ones.
#include "lib/landshare_rt.c"
#include "lib/landshare_try.c"
