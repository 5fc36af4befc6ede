// An allocator that is the process's malloc mustn't be called back from inside its own free. This
// gives the library pages of its own for its records, and checks that it then leaves malloc alone.
// It's linked with --wrap for malloc, calloc, realloc and free.
#define _GNU_SOURCE
#include <pthread.h>
#include <stdio.h>
#include <stdlib.h>
#include <string.h>
#include <sys/mman.h>
#include <unistd.h>

#include "quarantine.h"

static void fail(const char *why) {
  fprintf(stderr, "own_memory: %s\n", why);
  exit(1);
}

void __wrap_malloc(void) { fail("malloc was called"); }
void __wrap_calloc(void) { fail("calloc was called"); }
void __wrap_realloc(void) { fail("realloc was called"); }
void __wrap_free(void) { fail("free was called"); }

// The library asks for many small blocks, and Linux only allows a process 65,530 mappings by default. So small
// blocks of one size share a mapping, called a slab. The library only has a few larger ones.
enum { LARGEST_SMALL_BLOCK = 65536, SLAB_PLACES = 1024 };

// This takes up the slab's first place.
typedef struct Slab {
  struct Slab *next;
  size_t place_size, free_count;
  uint16_t free_places[SLAB_PLACES - 1];
} Slab;

// This comes before each block, and keeps the block aligned as malloc's are.
typedef union {
  struct {
    size_t mapped_size;
    Slab *slab;  // It's NULL for a block that has its own mapping.
  };
  max_align_t alignment;
} Header;

// All quarantines share the slabs. The lock is only taken inside the library's calls, so it's free at any fork
// that waits for those.
static Slab *slabs;
static pthread_mutex_t slabs_lock = PTHREAD_MUTEX_INITIALIZER;

// This counts the blocks' pages, and not the slabs' free places.
static _Atomic size_t mapped_bytes;

static void *map_pages(size_t size) {
  void *start = mmap(NULL, size, PROT_READ | PROT_WRITE, MAP_PRIVATE | MAP_ANONYMOUS, -1, 0);
  return start == MAP_FAILED ? NULL : start;
}

static Header *take_place(size_t size) {
  Slab *slab = slabs;
  while (slab != NULL && (slab->place_size != size || slab->free_count == 0)) slab = slab->next;
  if (slab == NULL) {
    if ((slab = map_pages(SLAB_PLACES * size)) == NULL) return NULL;
    *slab = (Slab){.next = slabs, .place_size = size};
    for (int place = SLAB_PLACES - 1; place > 0; place--) slab->free_places[slab->free_count++] = place;
    slabs = slab;
  }

  Header *header = (Header *)((char *)slab + slab->free_places[--slab->free_count] * size);
  header->slab = slab;
  return header;
}

static void give_back_place(Header *header) {
  Slab *slab = header->slab;
  slab->free_places[slab->free_count++] = ((char *)header - (char *)slab) / slab->place_size;
  if (slab->free_count < SLAB_PLACES - 1) {
    // Unlike munmap, this doesn't split the mapping. It leaves zeros, but is refused for locked pages.
    if (madvise(header, slab->place_size, MADV_DONTNEED) != 0) memset(header, 0, slab->place_size);
    return;
  }

  Slab **link = &slabs;
  while (*link != slab) link = &(*link)->next;
  *link = slab->next;
  munmap(slab, SLAB_PLACES * slab->place_size);
}

static size_t mapped_size_for(size_t size) {
  size_t page = getpagesize();
  return (sizeof(Header) + size + page - 1) / page * page;
}

static void *finish_block(Header *header, size_t mapped_size) {
  if (header == NULL) return NULL;
  mapped_bytes += mapped_size - header->mapped_size;  // A new mapping or a free place is all zeros.
  header->mapped_size = mapped_size;
  return header + 1;
}

static void *map_block(size_t size) {
  size = mapped_size_for(size);
  if (size > LARGEST_SMALL_BLOCK) return finish_block(map_pages(size), size);

  pthread_mutex_lock(&slabs_lock);
  Header *header = take_place(size);
  pthread_mutex_unlock(&slabs_lock);
  return finish_block(header, size);
}

static void unmap_block(void *block) {
  if (block == NULL) return;
  Header *header = (Header *)block - 1;
  mapped_bytes -= header->mapped_size;
  if (header->slab == NULL) {
    munmap(header, header->mapped_size);
    return;
  }

  pthread_mutex_lock(&slabs_lock);
  give_back_place(header);
  pthread_mutex_unlock(&slabs_lock);
}

static void *resize_block(void *block, size_t size) {
  if (block == NULL) return map_block(size);
  Header *header = (Header *)block - 1;
  size_t old_size = header->mapped_size, new_size = mapped_size_for(size);
  if (new_size == old_size) return block;
  if (header->slab == NULL && new_size > LARGEST_SMALL_BLOCK) {
    header = mremap(header, old_size, new_size, MREMAP_MAYMOVE);
    return header == MAP_FAILED ? NULL : finish_block(header, new_size);
  }

  void *moved = map_block(size);
  if (moved == NULL) return NULL;
  memcpy(moved, block, (new_size < old_size ? new_size : old_size) - sizeof(Header));
  unmap_block(block);
  return moved;
}

static const quarantine_Allocator pages = {
  .allocate = map_block, .allocate_zeros = map_block, .resize = resize_block, .release = unmap_block};

uint64_t quarantine_Ticks_now(uint64_t previous) { return previous + 1; }

int main(void) {
  enum { HELD = 10000 };
  quarantine_use_allocator(&pages);
  quarantine_Quarantine quarantine;
  quarantine_Quarantine_new(HELD * 16, 10, &quarantine);
  quarantine_Quarantine_set_history_limit(&quarantine, HELD);

  size_t bytes_when_full = 0;
  for (uint64_t n = 0; n < 100 * HELD; n++) {
    quarantine_Granule granule = {.address = n * 16, .size = 16, .tag = 1};
    if (quarantine_Quarantine_hold(&quarantine, &granule).kind != quarantine_NothingOrRejection_ok) {
      fail("a free was rejected");
    }
    while (quarantine_Quarantine_release(&quarantine).is_some) continue;
    if (n == 2 * HELD) bytes_when_full = mapped_bytes;
  }

  if (bytes_when_full == 0) fail("the pages weren't used");
  if (mapped_bytes != bytes_when_full) fail("the records grew under a steady load");
  quarantine_drop_Quarantine(&quarantine);
  if (mapped_bytes != 0) fail("the records were leaked");
  return 0;
}
