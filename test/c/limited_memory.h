// Memory for the library that runs out when a test says so. The library then aborts with "Memory".
// test/library.sh passes in README.md's figures, as BYTES_EACH, HISTORY_BYTES_EACH and HISTORY_SPARE_KIB.
#pragma once
#include <stdlib.h>
#include <string.h>

#include "helpers.h"

// This comes before each block, and keeps the block aligned as malloc's are.
typedef union {
  size_t size;
  max_align_t alignment;
} Header;

static size_t used_bytes, allowed_bytes;

static size_t size_of(void *block) { return ((Header *)block - 1)->size; }

static void *allocate_block(size_t size) {
  if (used_bytes + size > allowed_bytes) return NULL;
  Header *header = calloc(1, sizeof(Header) + size);
  if (header == NULL) return NULL;
  used_bytes += header->size = size;
  return header + 1;
}

static void free_block(void *block) {
  if (block == NULL) return;
  used_bytes -= size_of(block);
  free((Header *)block - 1);
}

// This always moves the block, which is the worst case.
static void *resize_block(void *block, size_t size) {
  void *moved = allocate_block(size);
  if (moved == NULL || block == NULL) return moved;
  memcpy(moved, block, size < size_of(block) ? size : size_of(block));
  free_block(block);
  return moved;
}

static const quarantine_Allocator limited = {
  .allocate = allocate_block, .allocate_zeros = allocate_block, .resize = resize_block, .release = free_block};

// This is the most that README.md lets a history take.
static size_t history_bytes(uint64_t limit) {
  return limit == 0 ? 0 : limit * HISTORY_BYTES_EACH + HISTORY_SPARE_KIB * 1024;
}

// A release has to work when there's no memory left.
static quarantine_Granule release(void) {
  size_t allowed_before = allowed_bytes;
  allowed_bytes = 0;
  quarantine_GranuleOrNone released = quarantine_Quarantine_release(&quarantine);
  EXPECT(released.is_some);
  allowed_bytes = allowed_before;
  return released.value;
}

// A granule's number is also its site, so an explanation shows which free it's of.
static void hold_nth(uint64_t n) { hold_with_site(nth_granule(n), n); }

static void release_nth(uint64_t n) { EXPECT(is_same(release(), nth_granule(n))); }

static void expect_remembered(uint64_t n, bool is_remembered) {
  quarantine_ExplanationOrNone found = quarantine_Quarantine_explain(&quarantine, nth_granule(n).address, n);
  EXPECT(found.is_some == is_remembered);
  if (!is_remembered) return;
  EXPECT(is_same(found.value.granule, nth_granule(n)) && found.value.site == n && found.value.released_at.is_some);
}
