// How long the search's work takes, roughly, so that it can choose between two ways that are both
// right. Other numbers here would change its speed, and the last bits of some correlations.

// These are in nanoseconds on one core, for series of noise. bench/costs.stet prints the times that
// they predict beside the real ones. Only their ratios matter, and they are within about a factor
// of 3.

// A survey draws each series' portrait and samples, and then screens each pair.
const draw_time = 300.0
const draw_time_per_reading = 8.0
const screen_time = 1.0
const readings_screened_per_ns = 200.0

// A pair that's followed is compared in full once, and then carried at each tick.
const compare_time = 50.0
const readings_compared_per_ns = 4.0
const carry_time = 3.0

pub fn survey_time(series_count: Int, window: Int) -> F64 {
  (count, size) = (F64(series_count), F64(window))
  count * (draw_time + draw_time_per_reading * size)
    + count * count / 2.0 * (screen_time + size / readings_screened_per_ns)
}

// The time to follow all the pairs of some series, for some ticks.
pub fn following_time(series_count: Int, window: Int, ticks: Int) -> F64 {
  (count, size) = (F64(series_count), F64(window))
  count * count / 2.0 * (compare_time + size / readings_compared_per_ns + carry_time * F64(ticks))
}

// Following every pair costs each series in proportion to their number. These say how many series
// make that equal to what surveys cost it. The first is for the work that grows with the window,
// which comes to the same each tick at any window. The second is for the rest of a survey, which is
// spread over the ticks that it covers. The last is the count if there's a survey at every tick.
//
// To measure them again, build checks/pace.stet once with `few_series` returning 0, and once with
// it returning 1000. Run each as test/pace_few.sh does, and see where their times cross at each
// window.
const few_at_any_stride = 24
const few_per_survey = 380
const most_few = 256

// Among this few series, following every pair takes less time than the surveys would, even for
// noise, which gains the most from them.
pub fn few_series(stride: Size) -> Int {
  min(few_at_any_stride + few_per_survey / (stride + 1), most_few)
}
