// How every C test says what it's running, and what failed.
#pragma once
#include <string.h>
#include <unistd.h>

// stdio might allocate, and some tests catch standard error.
static inline void say(const char *line) {
  if (write(STDOUT_FILENO, line, strlen(line)) < 0 || write(STDOUT_FILENO, "\n", 1) < 0) _exit(1);
}

#define QUOTE(text) #text
#define QUOTE_VALUE(macro) QUOTE(macro)

// Ends the program unless the condition holds. A text may follow the condition, to be shown with it.
#define EXPECT(condition, ...)                                         \
  do {                                                                 \
    if (!(condition)) {                                                \
      say(__FILE__ ":" QUOTE_VALUE(__LINE__) ": failed: " #condition); \
      __VA_OPT__(say(__VA_ARGS__);)                                    \
      _exit(1);                                                        \
    }                                                                  \
  } while (0)

// Names a test before it runs, so the last name shows which one failed, even by an abort or an alarm.
#define RUN(test) (say(#test), test)
