// An ordinary program to run on process_malloc.c. It loads the plugins that its arguments name.
#include <dlfcn.h>
#include <stdio.h>
#include <stdlib.h>

int main(int count, char **paths) {
  for (int i = 1; i < count; i++) {
    if (dlopen(paths[i], RTLD_NOW) == NULL) {
      fprintf(stderr, "%s\n", dlerror());
      return 1;
    }
    free(malloc(100));
  }

  // The report of this double free shows that the quarantine is in use.
  void *volatile block = malloc(100);
  free(block);
  free(block);
}
