#include "labunits.h"

#include <stdio.h>
#include <string.h>

static labunits_Bytes bytes(const char *text) {
  return (labunits_Bytes){(const uint8_t *)text, strlen(text)};
}

static void show(const labunits_Registry *lab, const char *from, const char *to) {
  labunits_ConverterOrProblem made = labunits_Registry_converter(lab, bytes(from), bytes(to));
  if (made.kind == labunits_ConverterOrProblem_ok) {
    double readings[] = {1, 14.5};
    labunits_Converter_convert_all(&made.ok, (labunits_MutableF64Slice){readings, 2});
    printf("%g %g %s\n", readings[0], readings[1], to);
    labunits_drop_Converter(&made.ok);
  } else {
    printf("%.*s\n", (int)made.failed.message.size, made.failed.message.data);
    printf("%.*s\n", (int)made.failed.excerpt.size, made.failed.excerpt.data);
    labunits_drop_Problem(&made.failed);
  }
}

int main(void) {
  labunits_Registry lab;
  labunits_Registry_new(&lab);
  show(&lab, "psi", "mbar");
  show(&lab, "psi", "mL/min");
  show(&lab, "mL/mn", "L/h");
  labunits_drop_Registry(&lab);
}
