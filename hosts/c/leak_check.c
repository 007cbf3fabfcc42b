// Link this into a program to have it exit with 3 if the library still holds memory at its end.
#include "readdress.h"

#include <stdlib.h>

static size_t blocks_made, blocks_freed;

static void *counted(void *block) {
  blocks_made += block != NULL;
  return block;
}

static void *allocate(size_t size) { return counted(malloc(size)); }

static void *allocate_zeros(size_t size) { return counted(calloc(1, size)); }

static void *resize(void *block, size_t size) { return block ? realloc(block, size) : allocate(size); }

static void release(void *block) {
  blocks_freed += block != NULL;
  free(block);
}

__attribute__((constructor)) static void start_counting(void) {
  static const readdress_Allocator allocator = {allocate, allocate_zeros, resize, release};
  readdress_use_allocator(&allocator);
}

// If no block was made, then nothing was being counted.
__attribute__((destructor)) static void check_the_count(void) {
  if (blocks_made == 0 || blocks_freed != blocks_made) _Exit(3);
}
