#pragma once
#include <stdint.h>

/* Passed: at or under the tested ceiling across the whole table. */

#define CHARGE_LIMIT_STEP_MA 2500

/* Charging must be stopped outside the ceiling's range of -10 to 25 degC and 0 to 100 %.
   These are its ends, in 0.1 degC and 0.1 % like the axes. */
#define CHARGE_STOP_BELOW_TEMPERATURE -100
#define CHARGE_STOP_ABOVE_TEMPERATURE 250
#define CHARGE_STOP_BELOW_LEVEL 0
#define CHARGE_STOP_ABOVE_LEVEL 1000

/* In 0.1 degC. */
static const int16_t charge_limit_temperatures[2] = { -100, 250 };

/* In 0.1 % of full charge. */
static const int16_t charge_limit_levels[3] = { 0, 500, 1000 };

/* In steps of 2.5 A, rounded down. */
static const uint16_t charge_limit_steps[2][3] = {
  {    0,    2,    3 },
  {   59,   36,   17 },
};
