// Tests the library through its C interface.

#include "labunits.h"

#include <float.h>
#include <math.h>
#include <pthread.h>
#include <stdio.h>
#include <stdlib.h>
#include <string.h>

#define CHECK(condition) \
  ((condition) ? (void)0 : (fprintf(stderr, "line %d: %s\n", __LINE__, #condition), exit(1)))

static labunits_Bytes bytes(const char *text) {
  return (labunits_Bytes){.data = (const uint8_t *)text, .size = strlen(text)};
}

static bool equals(labunits_Text text, const char *expected) {
  return text.size == strlen(expected) && memcmp(text.data, expected, text.size) == 0;
}

static bool near(double a, double b) { return fabs(a - b) <= 1e-12 * fabs(b); }

static labunits_Converter accepted(const labunits_Registry *lab, const char *from, const char *to) {
  labunits_ConverterOrProblem made = labunits_Registry_converter(lab, bytes(from), bytes(to));
  CHECK(made.kind == labunits_ConverterOrProblem_ok);
  return made.ok;
}

static labunits_Problem refused(const labunits_Registry *lab, const char *from, const char *to) {
  labunits_ConverterOrProblem made = labunits_Registry_converter(lab, bytes(from), bytes(to));
  CHECK(made.kind == labunits_ConverterOrProblem_failed);
  return made.failed;
}

static void a_converter_outlives_its_registry(void) {
  labunits_Registry lab;
  labunits_Registry_new(&lab);
  labunits_Converter converter = accepted(&lab, "psi", "mbar");
  labunits_drop_Registry(&lab);

  double readings[] = {1, -2, NAN, INFINITY, 7};
  labunits_Converter_convert_all(&converter, (labunits_MutableF64Slice){readings, 4});
  CHECK(near(readings[0], 68.94757293168361) && near(readings[1], -137.89514586336722));
  CHECK(isnan(readings[2]) && readings[3] == INFINITY && readings[4] == 7);

  labunits_Converter_convert_all(&converter, (labunits_MutableF64Slice){NULL, 0});
  labunits_drop_Converter(&converter);
}

static void a_problem_points_at_the_spot(const labunits_Registry *lab) {
  labunits_Problem problem = refused(lab, "mL/min", "µL/sek");
  CHECK(problem.reason == labunits_Reason_unknown_unit && problem.input == labunits_Input_to);
  CHECK(problem.span.start == 4 && problem.span.end == 7);
  CHECK(equals(problem.message, "\"sek\" isn't a known unit"));
  CHECK(equals(problem.excerpt, "µL/sek\n   ^^^"));
  labunits_drop_Problem(&problem);
}

static void latin_1_is_a_problem_and_not_a_crash(const labunits_Registry *lab) {
  labunits_Problem problem = refused(lab, "\xb5L", "mL");
  CHECK(problem.reason == labunits_Reason_not_utf8 && problem.input == labunits_Input_from);
  labunits_drop_Problem(&problem);
}

static labunits_ConverterOrProblem with_facts(const labunits_Registry *lab, const char *from,
                                              const char *to, size_t count, const char *texts[]) {
  labunits_Bytes facts[count];
  for (size_t i = 0; i < count; i++) facts[i] = bytes(texts[i]);
  return labunits_Registry_converter_with_facts(lab, bytes(from), bytes(to),
                                                (labunits_BytesSlice){facts, count});
}

static bool was_used(const labunits_Converter *converter, int at, labunits_FactUse expected) {
  labunits_FactUseOrNone use = labunits_Converter_use_of_fact(converter, at);
  return use.is_some && use.value == expected;
}

static void a_converter_says_how_it_used_its_facts(const labunits_Registry *lab) {
  labunits_ConverterOrProblem made =
      with_facts(lab, "%", "mol/L", 2, (const char *[]){"1.19 g/mL", "36.46 g/mol"});
  CHECK(made.kind == labunits_ConverterOrProblem_ok);
  CHECK(near(labunits_Converter_convert(&made.ok, 37), 0.37 * 1190 / 36.46));
  CHECK(was_used(&made.ok, 0, labunits_FactUse_multiplied));
  CHECK(was_used(&made.ok, 1, labunits_FactUse_divided));
  CHECK(!labunits_Converter_use_of_fact(&made.ok, 2).is_some);
  labunits_drop_Converter(&made.ok);
}

static void a_problem_says_which_fact_is_at_fault(const labunits_Registry *lab) {
  for (int at = 0; at < 5; at++) {
    const char *facts[] = {"1 g", "2 m", "3 s", "4 A", "5 mol"};
    facts[at] = "1 \xb5L";
    labunits_ConverterOrProblem made = with_facts(lab, "g", "m", 5, facts);
    CHECK(made.kind == labunits_ConverterOrProblem_failed);
    CHECK(made.failed.input - labunits_Input_first_fact == at);
    CHECK(made.failed.reason == (at < 4 ? labunits_Reason_not_utf8 : labunits_Reason_out_of_range));
    labunits_drop_Problem(&made.failed);
  }
}

static labunits_Converter inverse(const labunits_Registry *lab, const char *from, const char *to) {
  labunits_ConverterOrProblem made =
      labunits_Registry_inverse_converter(lab, bytes(from), bytes(to));
  CHECK(made.kind == labunits_ConverterOrProblem_ok);
  return made.ok;
}

static bool is_same(double a, double b) {
  return isnan(a) ? isnan(b) : a == b && !signbit(a) == !signbit(b);
}

// The batch is long and odd, so each reading goes through both the vector loop and its tail.
static void an_inverse_keeps_the_sign_of_zero_and_infinity(const labunits_Registry *lab) {
  const double given[] = {20, 0.5, -4, 0, INFINITY, NAN, -0.0, -INFINITY};
  const double wanted[] = {50, 2000, -250, INFINITY, 0, NAN, -INFINITY, -0.0};
  labunits_Converter converter = inverse(lab, "ms", "Hz");
  for (int first = 0; first < 8; first++) {
    double batch[67];
    for (int i = 0; i < 67; i++) batch[i] = given[(first + i) % 8];
    labunits_Converter_convert_all(&converter, (labunits_MutableF64Slice){batch, 67});
    for (int i = 0; i < 67; i++) CHECK(is_same(batch[i], wanted[(first + i) % 8]));
    CHECK(is_same(labunits_Converter_convert(&converter, given[first]), wanted[first]));
  }
  labunits_drop_Converter(&converter);
}

static void *set_up_channels(void *lab) {
  for (int round = 0; round < 200; round++) {
    labunits_Converter converter = accepted(lab, "ft/s", "in/min");
    CHECK(labunits_Converter_convert(&converter, round) == round * 720.0);
    labunits_drop_Converter(&converter);
    a_problem_points_at_the_spot(lab);
    a_converter_says_how_it_used_its_facts(lab);
    an_inverse_keeps_the_sign_of_zero_and_infinity(lab);

    // No thread's facts reach another converter.
    labunits_Problem problem = refused(lab, "%", "mol/L");
    labunits_drop_Problem(&problem);
  }
  return NULL;
}

static void threads_can_share_a_registry(labunits_Registry *lab) {
  pthread_t threads[4];
  for (int i = 0; i < 4; i++) CHECK(pthread_create(&threads[i], NULL, set_up_channels, lab) == 0);
  for (int i = 0; i < 4; i++) CHECK(pthread_join(threads[i], NULL) == 0);
}

// Returns `count` copies of `part` and then `last`, in memory that the caller frees.
static char *repeated(const char *part, size_t count, const char *last) {
  size_t size = strlen(part);
  char *text = malloc(size * count + strlen(last) + 1);
  CHECK(text != NULL);
  for (size_t i = 0; i < count; i++) memcpy(text + i * size, part, size);
  strcpy(text + count * size, last);
  return text;
}

static void expect_refusal(const labunits_Registry *lab, char *from, labunits_Reason reason) {
  labunits_Problem problem = refused(lab, from, "m");
  CHECK(problem.reason == reason);
  labunits_drop_Problem(&problem);
  free(from);
}

static void *read_huge_texts(void *lab) {
  char *text = repeated("(in/ft)*12*", 100000, "km");
  labunits_Converter converter = accepted(lab, text, "m");
  CHECK(labunits_Converter_convert(&converter, 2) == 2000);
  labunits_drop_Converter(&converter);

  char *per_meter = repeated("(in/ft)*12*", 100000, "m^-1");
  converter = inverse(lab, text, per_meter);
  CHECK(labunits_Converter_convert(&converter, 2) == 0.0005);
  labunits_drop_Converter(&converter);
  free(per_meter);
  free(text);

  text = repeated("(Hz/Hz)*(s/s)*", 75000, "g/kg");
  labunits_Problem problem = refused(lab, text, "mL/L");
  CHECK(problem.reason == labunits_Reason_different_things);
  labunits_drop_Problem(&problem);
  free(text);

  expect_refusal(lab, repeated("(", 1000000, "m"), labunits_Reason_out_of_range);
  expect_refusal(lab, repeated("m (", 300000, "m"), labunits_Reason_out_of_range);
  expect_refusal(lab, repeated("9", 1000000, "m"), labunits_Reason_out_of_range);
  expect_refusal(lab, repeated("in*", 300000, "m"), labunits_Reason_out_of_range);
  expect_refusal(lab, repeated("10^3·", 170000, "5"), labunits_Reason_ambiguous);
  expect_refusal(lab, repeated("(2e3)^2*", 130000, "2e3^2"), labunits_Reason_ambiguous);
  expect_refusal(lab, repeated("100*", 250000, "100 mL⁻¹"), labunits_Reason_ambiguous);
  expect_refusal(lab, repeated("µ", 500000, "m"), labunits_Reason_unknown_unit);
  return NULL;
}

static void *read_huge_facts(void *lab) {
  char *fact = repeated("12*(in/ft)*", 100000, "km");
  const char *facts[] = {fact, fact, fact, fact};
  labunits_ConverterOrProblem made = with_facts(lab, "m", "km^5", 4, facts);
  CHECK(made.kind == labunits_ConverterOrProblem_ok);
  CHECK(labunits_Converter_convert(&made.ok, 2000) == 2);
  labunits_drop_Converter(&made.ok);

  made = with_facts(lab, "m", "g", 4, facts);
  CHECK(made.kind == labunits_ConverterOrProblem_failed);
  CHECK(made.failed.reason == labunits_Reason_different_things);
  labunits_drop_Problem(&made.failed);
  free(fact);
  return NULL;
}

// Every size is near the limit and none cancels, so the exact factor is six times as long as one.
static void *work_with_longest_facts(void *lab) {
  const char *facts[] = {"3^2584*m/(5^1764)", "7^1459*m/(11^1183)", "13^1106*m/(17^1001)",
                         "19^964*m/(23^905)"};
  labunits_ConverterOrProblem made =
      with_facts(lab, "m*(29^843)/(31^826)", "m^5*(37^786)/(41^764)", 4, facts);
  CHECK(made.kind == labunits_ConverterOrProblem_ok);
  CHECK(labunits_Converter_convert(&made.ok, 1) == 132.6019768783089);
  labunits_drop_Converter(&made.ok);
  return NULL;
}

static void *read_deepest_text(void *lab) {
  const char *text = "((((((((((((((((((((((((((((((((km))))))))))))))))))))))))))))))))";
  labunits_Converter converter = accepted(lab, text, "m");
  CHECK(labunits_Converter_convert(&converter, 2) == 2000);
  labunits_drop_Converter(&converter);
  return NULL;
}

static void define_scale(labunits_Registry *lab, const char *name, const char *step, const char *zero) {
  labunits_NothingOrProblem defined =
      labunits_Registry_define_scale(lab, bytes(name), bytes(step), bytes(zero));
  CHECK(defined.kind == labunits_NothingOrProblem_ok);
}

// Arithmetic on long numbers recurses, so these are near the limit on sizes, and don't cancel.
static void *work_with_longest_numbers(void *lab) {
  char *text = repeated("7", 1233, "");
  labunits_NothingOrProblem defined =
      labunits_Registry_define(lab, bytes("sevens"), bytes(text), labunits_Prefixes_with_prefixes);
  CHECK(defined.kind == labunits_NothingOrProblem_ok);
  free(text);

  define_scale(lab, "near", "m*sevens/(3^2584)", "1 m*(13^1106)/(17^1001)");
  define_scale(lab, "far", "m*(5^1764)/(11^1183)", "1 m*(19^964)/(23^905)");
  labunits_Converter converter = accepted(lab, "near", "far");
  labunits_drop_Converter(&converter);

  converter = inverse(lab, "3^2584*s/(5^1764)", "7^1459*Hz/(11^1183)");
  CHECK(labunits_Converter_convert(&converter, 1) == 0.1178342696927413);
  labunits_drop_Converter(&converter);
  return NULL;
}

// Runs `job` with the stack that the header asks for, and a little more for the thread itself.
static void on_a_small_stack(void *job(void *), labunits_Registry *lab) {
  pthread_attr_t small;
  pthread_t thread;
  CHECK(pthread_attr_init(&small) == 0);
  CHECK(pthread_attr_setstacksize(&small, labunits_stet_stack + (8 << 10)) == 0);
  CHECK(pthread_create(&thread, &small, job, lab) == 0);
  CHECK(pthread_join(thread, NULL) == 0 && pthread_attr_destroy(&small) == 0);
}

static void a_large_batch_is_converted_to_its_end(const labunits_Registry *lab) {
  size_t count = 10000003;
  double *readings = malloc(count * sizeof *readings);
  CHECK(readings != NULL);
  for (size_t i = 0; i < count; i++) readings[i] = i;

  labunits_Converter converter = accepted(lab, "°C", "°F");
  labunits_Converter_convert_all(&converter, (labunits_MutableF64Slice){readings, count});
  for (size_t i = 0; i < count; i++) CHECK(near(readings[i], i * 9.0 / 5 + 32));
  labunits_drop_Converter(&converter);
  free(readings);
}

// The factor and the quotient are each rounded once, so together they're within DBL_EPSILON.
static void a_large_batch_is_inverted_as_its_readings_are_alone(const labunits_Registry *lab) {
  size_t count = 10000003;
  double *readings = malloc(count * sizeof *readings);
  CHECK(readings != NULL);
  for (size_t i = 0; i < count; i++) readings[i] = i + 0.5;

  labunits_Converter converter = inverse(lab, "L/(100 km)", "mi/gal_us");
  labunits_Converter_convert_all(&converter, (labunits_MutableF64Slice){readings, count});
  for (size_t i = 0; i < count; i++) {
    long double exact = 100 * 3.785411784L / 1.609344L / (i + 0.5);
    CHECK(fabsl(readings[i] - exact) <= DBL_EPSILON * exact);
    CHECK(readings[i] == labunits_Converter_convert(&converter, i + 0.5));
  }
  labunits_drop_Converter(&converter);
  free(readings);
}

static void a_lab_can_have_many_units(labunits_Registry *lab) {
  char name[32], definition[32] = "mL";
  for (int i = 0; i < 5000; i++) {
    snprintf(name, sizeof name, "vial%d", i);
    labunits_NothingOrProblem defined =
        labunits_Registry_define(lab, bytes(name), bytes(definition), labunits_Prefixes_with_prefixes);
    CHECK(defined.kind == labunits_NothingOrProblem_ok);
    strcpy(definition, name);
  }

  labunits_Converter converter = accepted(lab, "kvial4999", "L");
  CHECK(labunits_Converter_convert(&converter, 3) == 3);
  labunits_drop_Converter(&converter);
}

static void expect_blame(labunits_NothingOrProblem defined, labunits_Input input, int start, int end) {
  CHECK(defined.kind == labunits_NothingOrProblem_failed && defined.failed.input == input);
  CHECK(defined.failed.span.start == start && defined.failed.span.end == end);
  labunits_drop_Problem(&defined.failed);
}

static void a_refused_scale_blames_its_argument_and_leaves_the_name_free(labunits_Registry *lab) {
  labunits_Bytes name = bytes("psig"), step = bytes("psi"), zero = bytes("1 atm");
  expect_blame(labunits_Registry_define_scale(lab, bytes("ft"), step, zero), labunits_Input_name, 0, 2);
  expect_blame(labunits_Registry_define_scale(lab, name, bytes("N/mm2"), zero), labunits_Input_definition, 2, 5);
  expect_blame(labunits_Registry_define_scale(lab, name, step, bytes("1 atmos")), labunits_Input_zero, 2, 7);
  CHECK(labunits_Registry_define_scale(lab, name, step, zero).kind == labunits_NothingOrProblem_ok);

  labunits_Converter converter = accepted(lab, "psig", "kPa");
  CHECK(near(labunits_Converter_convert(&converter, 1), 108.21975729316836));
  labunits_drop_Converter(&converter);
}

static void a_base_gets_no_prefixes_unless_asked(labunits_Registry *lab) {
  labunits_NothingOrProblem defined =
      labunits_Registry_define_base(lab, bytes("cell"), labunits_Prefixes_without_prefixes);
  CHECK(defined.kind == labunits_NothingOrProblem_ok);

  labunits_Problem problem = refused(lab, "kcell", "cell");
  CHECK(problem.reason == labunits_Reason_unknown_unit && problem.input == labunits_Input_from);
  labunits_drop_Problem(&problem);
}

static void a_power_gets_no_prefixes_and_leaves_its_name_free(labunits_Registry *lab) {
  labunits_Bytes name = bytes("m3"), cube = bytes("m^3");
  expect_blame(labunits_Registry_define(lab, name, cube, labunits_Prefixes_with_prefixes), labunits_Input_name, 0, 2);
  expect_blame(labunits_Registry_define_base(lab, name, labunits_Prefixes_with_prefixes), labunits_Input_name, 0, 2);
  CHECK(labunits_Registry_define(lab, name, cube, labunits_Prefixes_without_prefixes).kind == labunits_NothingOrProblem_ok);

  labunits_Problem problem = refused(lab, "cm3", "m3");
  CHECK(problem.reason == labunits_Reason_unknown_unit && problem.input == labunits_Input_from);
  labunits_drop_Problem(&problem);
}

int main(void) {
  a_converter_outlives_its_registry();

  labunits_Registry lab;
  labunits_Registry_new(&lab);
  a_problem_points_at_the_spot(&lab);
  latin_1_is_a_problem_and_not_a_crash(&lab);
  a_problem_says_which_fact_is_at_fault(&lab);
  threads_can_share_a_registry(&lab);
  on_a_small_stack(read_deepest_text, &lab);
  on_a_small_stack(work_with_longest_numbers, &lab);
  on_a_small_stack(work_with_longest_facts, &lab);
  on_a_small_stack(read_huge_texts, &lab);
  on_a_small_stack(read_huge_facts, &lab);
  a_large_batch_is_converted_to_its_end(&lab);
  a_large_batch_is_inverted_as_its_readings_are_alone(&lab);
  a_lab_can_have_many_units(&lab);
  a_refused_scale_blames_its_argument_and_leaves_the_name_free(&lab);
  a_base_gets_no_prefixes_unless_asked(&lab);
  a_power_gets_no_prefixes_and_leaves_its_name_free(&lab);
  labunits_drop_Registry(&lab);
}
