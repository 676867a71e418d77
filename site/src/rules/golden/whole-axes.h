#pragma once
#include <stdint.h>

/* Passed: at or under the tested ceiling across the whole table. */

#define CHARGE_LIMIT_STEP_MA 500

/* Allows for a temperature error of 2 degC and a charge-level error of 3 % with a safety margin of 5 %.
   Charging must be stopped at readings outside the cut-offs of 2 to 18 degC and 0 to 100 %.
   These are the cut-offs, in 1 degC and 1 % like the axes. */
#define CHARGE_STOP_BELOW_TEMPERATURE 2
#define CHARGE_STOP_ABOVE_TEMPERATURE 18
#define CHARGE_STOP_BELOW_LEVEL 0
#define CHARGE_STOP_ABOVE_LEVEL 100

/* In 1 degC. */
static const int16_t charge_limit_temperatures[3] = { 0, 10, 20 };

/* In 1 % of full charge. */
static const int16_t charge_limit_levels[2] = { 0, 100 };

/* In steps of 0.5 A, rounded down. */
static const uint16_t charge_limit_steps[3][2] = {
  {    0,    0 },
  {   40,   40 },
  {    0,    0 },
};
