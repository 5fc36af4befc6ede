// A sample of memory for the library's records, which comes straight from the system. An allocator that is the
// process's malloc mustn't be called back from inside its own free, so it needs something like this. Copy this
// into yours, and call quarantine_use_allocator(&own_memory) before you make a quarantine.
#define _GNU_SOURCE
#include <pthread.h>
#include <string.h>
#include <sys/mman.h>
#include <unistd.h>

#include "quarantine.h"

// The library asks for many small blocks, and Linux only allows a process 65,530 mappings by default. So small
// blocks of one size share a mapping, called a slab. The library only has a few larger ones.
enum { LARGEST_SMALL_BLOCK = 65536, SLAB_PLACES = 1024 };

// This takes up the slab's first place.
typedef struct Slab {
  struct Slab *next;
  size_t place_size, free_count;
  uint16_t free_places[SLAB_PLACES - 1];
} Slab;

// This comes before each block, and keeps the block aligned as malloc's are.
typedef union {
  struct {
    size_t whole_size;  // This includes the header, and is a whole number of pages.
    Slab *slab;  // It's NULL for a block that has its own mapping.
  };
  max_align_t alignment;
} Header;

// All quarantines share the slabs. The lock is only taken inside the library's calls, so it's free at any fork
// that waits for those.
static Slab *slabs;
static pthread_mutex_t slabs_lock = PTHREAD_MUTEX_INITIALIZER;

static void *map_pages(size_t size) {
  void *start = mmap(NULL, size, PROT_READ | PROT_WRITE, MAP_PRIVATE | MAP_ANONYMOUS, -1, 0);
  return start == MAP_FAILED ? NULL : start;
}

static Header *take_place(size_t size) {
  Slab *slab = slabs;
  while (slab != NULL && (slab->place_size != size || slab->free_count == 0)) slab = slab->next;
  if (slab == NULL) {
    if ((slab = map_pages(SLAB_PLACES * size)) == NULL) return NULL;
    *slab = (Slab){.next = slabs, .place_size = size};
    for (int place = SLAB_PLACES - 1; place > 0; place--) slab->free_places[slab->free_count++] = place;
    slabs = slab;
  }

  Header *header = (Header *)((char *)slab + slab->free_places[--slab->free_count] * size);
  header->slab = slab;
  return header;
}

static void give_back_place(Header *header) {
  Slab *slab = header->slab;
  slab->free_places[slab->free_count++] = ((char *)header - (char *)slab) / slab->place_size;
  if (slab->free_count < SLAB_PLACES - 1) {
    // Unlike munmap, this doesn't split the mapping. It leaves zeros, but is refused for locked pages.
    if (madvise(header, slab->place_size, MADV_DONTNEED) != 0) memset(header, 0, slab->place_size);
    return;
  }

  Slab **link = &slabs;
  while (*link != slab) link = &(*link)->next;
  *link = slab->next;
  munmap(slab, SLAB_PLACES * slab->place_size);
}

static size_t whole_size_for(size_t size) {
  size_t page = getpagesize();
  return (sizeof(Header) + size + page - 1) / page * page;
}

static void *finish_block(Header *header, size_t whole_size) {
  if (header == NULL) return NULL;
  header->whole_size = whole_size;
  return header + 1;
}

// The block is all zeros, as a new mapping and a free place both are.
static void *allocate_block(size_t size) {
  size = whole_size_for(size);
  if (size > LARGEST_SMALL_BLOCK) return finish_block(map_pages(size), size);

  pthread_mutex_lock(&slabs_lock);
  Header *header = take_place(size);
  pthread_mutex_unlock(&slabs_lock);
  return finish_block(header, size);
}

static void release_block(void *block) {
  if (block == NULL) return;
  Header *header = (Header *)block - 1;
  if (header->slab == NULL) {
    munmap(header, header->whole_size);
    return;
  }

  pthread_mutex_lock(&slabs_lock);
  give_back_place(header);
  pthread_mutex_unlock(&slabs_lock);
}

static void *resize_block(void *block, size_t size) {
  if (block == NULL) return allocate_block(size);
  Header *header = (Header *)block - 1;
  size_t old_size = header->whole_size, new_size = whole_size_for(size);
  if (new_size == old_size) return block;
  if (header->slab == NULL && new_size > LARGEST_SMALL_BLOCK) {
    header = mremap(header, old_size, new_size, MREMAP_MAYMOVE);
    return header == MAP_FAILED ? NULL : finish_block(header, new_size);
  }

  void *moved = allocate_block(size);
  if (moved == NULL) return NULL;
  memcpy(moved, block, (new_size < old_size ? new_size : old_size) - sizeof(Header));
  release_block(block);
  return moved;
}

const quarantine_Allocator own_memory = {
  .allocate = allocate_block, .allocate_zeros = allocate_block, .resize = resize_block, .release = release_block};
