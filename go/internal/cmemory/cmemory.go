// Package cmemory measures the memory that Go's collector can't see. It's only for tests, which
// can't call C themselves.
package cmemory

/*
#include <stdlib.h>
#if __GLIBC__ == 2 && __GLIBC_MINOR__ >= 33
#include <malloc.h>
static long long in_use(void) {
	struct mallinfo2 info = mallinfo2();
	return info.uordblks + info.hblkhd;
}
#else
static long long in_use(void) { return -1; }
#endif
*/
import "C"

// InUse returns how many bytes have been taken from malloc and not freed, if the C library can say.
func InUse() (bytes int64, ok bool) {
	bytes = int64(C.in_use())
	return bytes, bytes >= 0
}
