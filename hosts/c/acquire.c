// A small acquisition program, whose instruments are simulated.
//
//     acquire                                        runs a sample session
//     acquire FROM TO [--fact FACT]... [READING...]  converts readings of your own
//     acquire FROM TO --inverse [READING...]         converts them to their inverses

#include "labunits.h"

#include <math.h>
#include <stdio.h>
#include <stdlib.h>
#include <string.h>

static labunits_Bytes bytes(const char *text) {
  return (labunits_Bytes){.data = (const uint8_t *)text, .size = strlen(text)};
}

// Shows a problem, and frees it. The library's texts have a size, and no zero byte at the end.
static void report(labunits_Problem *problem) {
  fwrite(problem->message.data, 1, problem->message.size, stdout);
  putchar('\n');
  fwrite(problem->excerpt.data, 1, problem->excerpt.size, stdout);
  putchar('\n');
  labunits_drop_Problem(problem);
}

static bool is_defined(labunits_NothingOrProblem outcome) {
  if (outcome.kind == labunits_NothingOrProblem_ok) return true;
  report(&outcome.failed);
  return false;
}

static bool define_lab_units(labunits_Registry *lab) {
  return is_defined(labunits_Registry_define(lab, bytes("drop"), bytes("0.05 mL"),
                                             labunits_Prefixes_without_prefixes)) &&
         is_defined(labunits_Registry_define_base(lab, bytes("cell"),
                                                  labunits_Prefixes_with_prefixes)) &&
         is_defined(labunits_Registry_define_scale(lab, bytes("psig"), bytes("psi"),
                                                   bytes("14.696 psi")));
}

static void log_facts(const labunits_Converter *converter, labunits_BytesSlice facts) {
  for (size_t i = 0; i < facts.size; i++) {
    labunits_FactUse use = labunits_Converter_use_of_fact(converter, i).value;
    printf("%s by %.*s\n", use == labunits_FactUse_multiplied ? "multiplied" : "divided",
           (int)facts.data[i].size, (const char *)facts.data[i].data);
  }
}

// Sets up a channel, and logs one batch of its readings. Returns false if its units are refused.
static bool log_batch(const labunits_Registry *lab, const char *from, const char *to, bool inverse,
                      labunits_BytesSlice facts, double *readings, size_t count) {
  labunits_ConverterOrProblem made =
      inverse ? labunits_Registry_inverse_converter(lab, bytes(from), bytes(to))
              : labunits_Registry_converter_with_facts(lab, bytes(from), bytes(to), facts);
  if (made.kind == labunits_ConverterOrProblem_failed) {
    report(&made.failed);
    return false;
  }

  log_facts(&made.ok, facts);
  labunits_Converter_convert_all(&made.ok, (labunits_MutableF64Slice){readings, count});
  labunits_drop_Converter(&made.ok);

  for (size_t i = 0; i < count; i++) printf("%.7g ", readings[i]);
  puts(to);
  return true;
}

static void run_sample_session(const labunits_Registry *lab) {
  static const struct { const char *name, *from, *to; double typical; } channels[] = {
      {"barometer", "mbar", "kPa", 1013.25},
      {"gas line", "psi", "kPa", 14.5},
      {"regulator", "psig", "kPa", 30},
      {"water bath", "°F", "°C", 98.6},
      {"oven ramp", "°F/min", "°C/min", 18},
      {"drip", "drop/min", "mL/h", 20},
      {"counter", "Mcell/mL", "cell/µL", 1.5},
      {"pump", "mL/min", "g/s", 2},
      {"calorimeter", "Δ°C", "°F", 10},
      {"heat capacity", "J/g*K", "J/(kg*K)", 4.18},
      {"coolant", "gal/min", "L/s", 3},
  };

  for (size_t c = 0; c < sizeof channels / sizeof *channels; c++) {
    double batch[4];
    for (int i = 0; i < 4; i++) batch[i] = channels[c].typical * (1 + 0.002 * sin(2.0 * i));

    printf("%s, in %s: ", channels[c].name, channels[c].from);
    log_batch(lab, channels[c].from, channels[c].to, false, (labunits_BytesSlice){NULL, 0}, batch, 4);
  }
}

static int show_usage(void) {
  fputs("usage: acquire [FROM TO [--inverse | [--fact FACT]...] [READING...]]\n", stderr);
  return 2;
}

// Returns the program's exit code.
static int convert_arguments(const labunits_Registry *lab, int count, char **arguments) {
  if (count < 2) return show_usage();

  labunits_Bytes facts[count];
  double readings[count];
  size_t fact_count = 0, reading_count = 0;
  bool inverse = false;
  for (int i = 2; i < count; i++) {
    if (strcmp(arguments[i], "--inverse") == 0) {
      inverse = true;
      continue;
    }

    // A fact needs a flag, since one such as 10 looks like a reading.
    if (strcmp(arguments[i], "--fact") == 0) {
      if (++i == count) return show_usage();
      facts[fact_count++] = bytes(arguments[i]);
      continue;
    }

    char *end;
    readings[reading_count++] = strtod(arguments[i], &end);
    if (end == arguments[i] || *end) {
      fprintf(stderr, "%s isn't a number\n", arguments[i]);
      return 2;
    }
  }

  if (inverse && fact_count > 0) return show_usage();

  const char *from = arguments[0], *to = arguments[1];
  labunits_BytesSlice given = {facts, fact_count};
  return log_batch(lab, from, to, inverse, given, readings, reading_count) ? 0 : 1;
}

int main(int argc, char **argv) {
  labunits_Registry lab;
  labunits_Registry_new(&lab);

  int code = 0;
  if (!define_lab_units(&lab)) code = 1;
  else if (argc > 1) code = convert_arguments(&lab, argc - 1, argv + 1);
  else run_sample_session(&lab);

  labunits_drop_Registry(&lab);
  return code;
}
