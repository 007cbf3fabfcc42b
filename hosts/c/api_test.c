// Tests the library through its C header, as a relay would use it.
#undef NDEBUG
#include "readdress.h"

#include <assert.h>
#include <pthread.h>
#include <stdio.h>
#include <string.h>

#define EQUALS(value, expected) \
  ((value).size == strlen(expected) && memcmp((value).data, expected, (value).size) == 0)

static readdress_Bytes bytes(const char *text) {
  return (readdress_Bytes){(const uint8_t *)text, strlen(text)};
}

static readdress_Rewritten rewrite(const readdress_Table *table, readdress_Bytes message) {
  readdress_RewrittenOrBadHeader result = readdress_rewrite(table, message);
  assert(result.kind == readdress_RewrittenOrBadHeader_ok);
  return result.ok;
}

static void test_a_result_outlives_its_input(const readdress_Table *table) {
  char message[] = "To: ann@new\r\nCc: Ann <ann@old>, dee@old\r\nBcc: bo@old\r\n\r\nHi";
  readdress_Rewritten result = rewrite(table, bytes(message));
  assert(strcmp(message + result.size_read, "\r\nHi") == 0);
  memset(message, 0, sizeof message);

  assert(EQUALS(result.visible.headers, "To: Ann <ann@new>\r\nCc: dee@old\r\n"));
  assert(EQUALS(result.blind.headers, "Bcc: bo@new\r\n"));
  assert(result.visible.changes.size == 1 && result.blind.changes.size == 1);

  const readdress_Change *change = &result.visible.changes.data[0];
  assert(change->field == readdress_Field_cc && EQUALS(change->name, "Ann"));
  assert(EQUALS(change->old_address, "ann@old") && EQUALS(change->new_address, "ann@new"));
  assert(change->merged_into.is_some && change->merged_into.value == readdress_Field_to);
  readdress_drop_Rewritten(&result);
}

static void test_no_input(const readdress_Table *table) {
  readdress_Rewritten result = rewrite(table, (readdress_Bytes){NULL, 0});
  assert(result.visible.headers.size == 0 && result.size_read == 0);
  readdress_drop_Rewritten(&result);
}

static void test_refusals(const readdress_Table *table) {
  readdress_RewrittenOrBadHeader result = readdress_rewrite(table, bytes("To: a@x\nCc: \xff@x\n"));
  assert(result.kind == readdress_RewrittenOrBadHeader_failed);
  assert(result.failed.line == 2 && result.failed.fault == readdress_HeaderFault_bad_address);

  readdress_TableOrBadRule bad = readdress_Table_parse(bytes("move a b\nmove \xff c\n"));
  assert(bad.kind == readdress_TableOrBadRule_failed);
  assert(bad.failed.line == 2 && bad.failed.fault == readdress_RuleFault_bad_name);
}

static void test_the_table_survives_a_call_that_runs_out_of_memory(const readdress_Table *table) {
  static char message[1 << 20] = "To:";
  memset(message + 3, ',', sizeof message - 4);

  readdress_Heap heap = {.limit = 1 << 20};
  assert(readdress_TRY(&heap, readdress_rewrite(table, bytes(message))) != readdress_RETURNED);
  test_a_result_outlives_its_input(table);
}

static readdress_Envelope rewrite_envelope(const readdress_Table *table, readdress_Bytes sender,
                                           const readdress_Bytes *recipients, size_t count) {
  readdress_EnvelopeOrAddressFault result =
      readdress_rewrite_envelope(table, sender, (readdress_BytesSlice){recipients, count});
  assert(result.kind == readdress_EnvelopeOrAddressFault_ok);
  return result.ok;
}

static void test_an_envelope_outlives_its_input(const readdress_Table *table) {
  char sender[] = "<bo@old>", kept[] = "<ann@new>", merged[] = "Ann@old";
  readdress_Bytes recipients[] = {bytes("\xff@old"), bytes(kept), bytes(merged)};
  readdress_Envelope result = rewrite_envelope(table, bytes(sender), recipients, 3);
  memset(sender, 0, sizeof sender);
  memset(kept, 0, sizeof kept);
  memset(merged, 0, sizeof merged);

  assert(EQUALS(result.sender, "<bo@new>") && result.sender_move.has_moved);
  assert(result.deliveries.size == 1 && EQUALS(result.deliveries.data[0], "<ann@new>"));
  assert(result.outcomes.size == 3);

  const readdress_Outcome *first = &result.outcomes.data[0], *last = &result.outcomes.data[2];
  assert(first->kind == readdress_Outcome_refused);
  assert(EQUALS(readdress_AddressFault_reason(first->refused), "an address isn't UTF-8"));
  assert(last->kind == readdress_Outcome_served);
  assert(last->served.delivery == 0 && last->served.is_merged && last->served.move.has_moved);
  assert(EQUALS(last->served.move.old_address, "Ann@old"));
  assert(EQUALS(last->served.move.new_address, "Ann@new"));
  readdress_drop_Envelope(&result);
}

static void test_an_empty_envelope(const readdress_Table *table) {
  readdress_Envelope result = rewrite_envelope(table, (readdress_Bytes){NULL, 0}, NULL, 0);
  assert(result.sender.size == 0 && result.deliveries.size == 0 && result.outcomes.size == 0);
  readdress_drop_Envelope(&result);
}

static void test_an_unreadable_sender(const readdress_Table *table) {
  readdress_EnvelopeOrAddressFault result =
      readdress_rewrite_envelope(table, bytes("<bo@old> SIZE=1"), (readdress_BytesSlice){NULL, 0});
  assert(result.kind == readdress_EnvelopeOrAddressFault_failed);
  assert(result.failed == readdress_AddressFault_white_space);
}

static void test_a_long_envelope(void) {
  enum { COUNT = 100000, WIDTH = 24 };
  static char rules[COUNT * 2 * WIDTH], addresses[2 * COUNT][WIDTH];
  static readdress_Bytes recipients[2 * COUNT];
  char *end = rules;
  for (int i = 0; i < COUNT; i++) {
    snprintf(addresses[i], WIDTH, "u%d@old.example", i + 1);
    snprintf(addresses[COUNT + i], WIDTH, "v%d@new.example", i + 1);
    end += sprintf(end, "move u%d@old.example v%d@new.example\n", i + 1, i + 1);
  }
  for (int i = 0; i < 2 * COUNT; i++) recipients[i] = bytes(addresses[i]);

  readdress_TableOrBadRule table = readdress_Table_parse(bytes(rules));
  assert(table.kind == readdress_TableOrBadRule_ok);
  readdress_Envelope result = rewrite_envelope(&table.ok, bytes("<>"), recipients, 2 * COUNT);
  assert(result.deliveries.size == COUNT && result.outcomes.size == 2 * COUNT);
  for (int i = 0; i < 2 * COUNT; i++) {
    const readdress_Outcome *outcome = &result.outcomes.data[i];
    assert(outcome->kind == readdress_Outcome_served && outcome->served.delivery == i % COUNT);
    assert(EQUALS(result.deliveries.data[i % COUNT], addresses[COUNT + i % COUNT]));
  }

  readdress_drop_Envelope(&result);
  readdress_drop_Table(&table.ok);
}

static void *rewrite_many(void *table) {
  for (int i = 0; i < 500; i++) {
    char message[64], expected[64];
    snprintf(message, sizeof message, "To: u%d@old\nCc: u%d@new\n", i, i);
    snprintf(expected, sizeof expected, "To: u%d@new\n", i);

    readdress_Rewritten result = rewrite(table, bytes(message));
    assert(EQUALS(result.visible.headers, expected));
    readdress_drop_Rewritten(&result);
    test_an_envelope_outlives_its_input(table);
  }
  return NULL;
}

static void test_threads_share_a_table(readdress_Table *table) {
  pthread_t threads[4];
  for (int i = 0; i < 4; i++) assert(pthread_create(&threads[i], NULL, rewrite_many, table) == 0);
  for (int i = 0; i < 4; i++) assert(pthread_join(threads[i], NULL) == 0);
}

int main(void) {
  readdress_TableOrBadRule table = readdress_Table_parse(bytes("move old new\nkeep dee@old\n"));
  assert(table.kind == readdress_TableOrBadRule_ok);

  test_a_result_outlives_its_input(&table.ok);
  test_no_input(&table.ok);
  test_refusals(&table.ok);
  test_the_table_survives_a_call_that_runs_out_of_memory(&table.ok);
  test_an_envelope_outlives_its_input(&table.ok);
  test_an_empty_envelope(&table.ok);
  test_an_unreadable_sender(&table.ok);
  test_a_long_envelope();
  test_threads_share_a_table(&table.ok);

  readdress_drop_Table(&table.ok);
}
