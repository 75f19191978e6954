// Tests the library through its C interface.

#include "labunits.h"

#include <math.h>
#include <pthread.h>
#include <stdio.h>
#include <stdlib.h>
#include <string.h>

#define CHECK(condition) \
  ((condition) ? (void)0 : (fprintf(stderr, "line %d: %s\n", __LINE__, #condition), exit(1)))

static labunits_Bytes bytes(const char *text) {
  return (labunits_Bytes){.data = (const uint8_t *)text, .size = strlen(text)};
}

static bool equals(labunits_Text text, const char *expected) {
  return text.size == strlen(expected) && memcmp(text.data, expected, text.size) == 0;
}

static bool near(double a, double b) { return fabs(a - b) <= 1e-12 * fabs(b); }

static labunits_Converter accepted(const labunits_Registry *lab, const char *from, const char *to) {
  labunits_ConverterOrProblem made = labunits_Registry_converter(lab, bytes(from), bytes(to));
  CHECK(made.kind == labunits_ConverterOrProblem_ok);
  return made.ok;
}

static labunits_Problem refused(const labunits_Registry *lab, const char *from, const char *to) {
  labunits_ConverterOrProblem made = labunits_Registry_converter(lab, bytes(from), bytes(to));
  CHECK(made.kind == labunits_ConverterOrProblem_failed);
  return made.failed;
}

static void a_converter_outlives_its_registry(void) {
  labunits_Registry lab;
  labunits_Registry_new(&lab);
  labunits_Converter converter = accepted(&lab, "psi", "mbar");
  labunits_drop_Registry(&lab);

  double readings[] = {1, -2, NAN, INFINITY, 7};
  labunits_Converter_convert_all(&converter, (labunits_MutableF64Slice){readings, 4});
  CHECK(near(readings[0], 68.94757293168361) && near(readings[1], -137.89514586336722));
  CHECK(isnan(readings[2]) && readings[3] == INFINITY && readings[4] == 7);

  labunits_Converter_convert_all(&converter, (labunits_MutableF64Slice){NULL, 0});
  labunits_drop_Converter(&converter);
}

static void a_problem_points_at_the_spot(const labunits_Registry *lab) {
  labunits_Problem problem = refused(lab, "mL/min", "µL/sek");
  CHECK(problem.reason == labunits_Reason_unknown_unit && problem.input == labunits_Input_to);
  CHECK(problem.span.start == 4 && problem.span.end == 7);
  CHECK(equals(problem.message, "\"sek\" isn't a known unit"));
  CHECK(equals(problem.excerpt, "µL/sek\n   ^^^"));
  labunits_drop_Problem(&problem);
}

static void latin_1_is_a_problem_and_not_a_crash(const labunits_Registry *lab) {
  labunits_Problem problem = refused(lab, "\xb5L", "mL");
  CHECK(problem.reason == labunits_Reason_not_utf8 && problem.input == labunits_Input_from);
  labunits_drop_Problem(&problem);
}

static void *set_up_channels(void *lab) {
  for (int round = 0; round < 200; round++) {
    labunits_Converter converter = accepted(lab, "ft/s", "in/min");
    CHECK(labunits_Converter_convert(&converter, round) == round * 720.0);
    labunits_drop_Converter(&converter);
    a_problem_points_at_the_spot(lab);
  }
  return NULL;
}

static void threads_can_share_a_registry(labunits_Registry *lab) {
  pthread_t threads[4];
  for (int i = 0; i < 4; i++) CHECK(pthread_create(&threads[i], NULL, set_up_channels, lab) == 0);
  for (int i = 0; i < 4; i++) CHECK(pthread_join(threads[i], NULL) == 0);
}

int main(void) {
  a_converter_outlives_its_registry();

  labunits_Registry lab;
  labunits_Registry_new(&lab);
  a_problem_points_at_the_spot(&lab);
  latin_1_is_a_problem_and_not_a_crash(&lab);
  threads_can_share_a_registry(&lab);
  labunits_drop_Registry(&lab);
}
