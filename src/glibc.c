// The C side of glibc.stet. It passes on what getopt_long says, and leaves the judging to Stet.
#include <getopt.h>
#include <limits.h>
#include <pthread.h>
#include <stdio.h>
#include <stdlib.h>
#include <string.h>
#include "stet.h"

#ifndef __GLIBC__
#error "This needs the GNU C library, since other versions of getopt_long give other answers."
#endif

// getopt_long keeps its state in globals, and the glue may be called on several threads.
static pthread_mutex_t getopt_lock = PTHREAD_MUTEX_INITIALIZER;

// What getopt_long returns for an operand, when its optstring begins with '-'.
enum { operand_code = 1 };

static Found operand(const char *word) {
  return (Found){.kind = Found_operand, .operand = stet_string(word)};
}

static Found found(int code, int index) {
  if (code == operand_code) return operand(optarg);
  TextOrNone value = {0};
  if (optarg) value = (TextOrNone){.is_some = true, .value = stet_string(optarg)};
  if (code > UCHAR_MAX) return (Found){.kind = Found_long, .long_ = {index, value}};
  return (Found){.kind = Found_short, .short_ = {code, value}};
}

// glibc's messages have the form "PROGRAM: REASON\n", and the program's name is empty here.
static Answer rejection(const char *message, size_t size) {
  if (size < strlen(": \n")) abort();
  Bytes reason = stet_bytes(message + strlen(": "), size - strlen(": \n"));
  return (Answer){.kind = Answer_rejected, .rejected = reason};
}

static Answer parse_one(const char *optstring, const struct option *options, TextList command) {
  if (command.size >= INT_MAX) abort();
  int argc = command.size + 1;
  char **argv = calloc(command.size + 2, sizeof *argv);
  if (!argv) abort();
  argv[0] = "";
  for (int i = 1; i < argc; i++) argv[i] = (char *)command.data[i - 1].data;

  // An error is known by its message, because '?' is also what a valid -? returns. glibc allows
  // stderr to be assigned.
  char *message = NULL;
  size_t message_size = 0;
  FILE *real_stderr = stderr, *messages = open_memstream(&message, &message_size);
  if (!messages) abort();
  stderr = messages;
  opterr = 1;

  // Only 0 resets everything. With 1, the rest of a rejected -xyz would leak into this parse.
  optind = 0;

  FoundList all = {0};
  for (;;) {
    int index = -1;
    int code = getopt_long(argc, argv, optstring, options, &index);
    if (fflush(messages) != 0) abort();
    if (code == -1 || message_size > 0) break;
    stet_push(&all, found(code, index));
  }
  for (int i = optind; i < argc && message_size == 0; i++) stet_push(&all, operand(argv[i]));

  stderr = real_stderr;
  if (fclose(messages) != 0) abort();
  Answer answer = message_size > 0 ? rejection(message, message_size)
                                   : (Answer){.kind = Answer_accepted, .accepted = all};
  free(message);
  free(argv);
  return answer;
}

static AnswerList glibc_parse(Text optstring, LongOptionList long_options, TextListList commands) {
  // The extra entry is all zeros, which ends the table.
  struct option *options = stet_allocate((long_options.size + 1) * sizeof *options);
  for (size_t i = 0; i < long_options.size; i++) {
    LongOption given = long_options.data[i];
    options[i] = (struct option){given.name.data, given.has_arg, NULL, given.val};
  }

  AnswerList answers = {0};
  pthread_mutex_lock(&getopt_lock);
  for (size_t i = 0; i < commands.size; i++) {
    stet_push(&answers, parse_one(optstring.data, options, commands.data[i]));
  }
  pthread_mutex_unlock(&getopt_lock);
  return answers;
}
