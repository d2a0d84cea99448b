// The figures on the lens's gauges and in the field guide, which a visitor compares.
import ./kinds { Kind, Level, Span, percent }
import ./outlook { outlook }
import ./patch { Patch }

// A level is exactly a tenth of a percent, so nothing is rounded across a limit.
pub fn gauge_figure(level: Level) -> Text {
  claim tenths_read(result) == level

  "{level / 10}.{level % 10}%"
}

expect [0, 5, 555, 900, 1000].map(level => gauge_figure(level))
  == ["0.0%", "0.5%", "55.5%", "90.0%", "100.0%"]

// Every limit is a whole percentage, or the proof below would fail.
pub fn guide_limits(span: Span) -> Text {
  claim if span.low % 10 == 0 and span.high % 10 == 0 {
    limits_read(result) == (span.low, span.high)
  }

  "{percent(span.low)}–{percent(span.high)}%"
}

// What a visitor reads in "55.5%" or "56%", in tenths of a percent.
spec fn tenths_read(figure: Str) -> Int? {
  (whole, decimal) = (try figure.strip_suffix("%")).cut('.')
  10 * (try whole.to_int()) + if decimal is some(digit) { try digit.to_int() } else { 0 }
}

// The same for both ends of "56–100%".
spec fn limits_read(limits: Str) -> (Int, Int)? {
  (low, some(high)) = (try limits.strip_suffix("%")).cut_text("–") else return none
  (10 * (try low.to_int()), 10 * (try high.to_int()))
}

spec type Reading = below | within | above | unreadable

// What a visitor makes of a gauge, with the guide open beside it.
spec fn reading(level: Level, span: Span) -> Reading {
  figure = tenths_read(gauge_figure(level)) else return :unreadable
  (low, high) = limits_read(guide_limits(span)) else return :unreadable
  if figure < low { :below } else if figure > high { :above } else { :within }
}

// Read against the guide's limits, the lens's figures never contradict its words.
pub proof fn the_figures_bear_out_the_words(kind: Kind, patch: Patch, has_air: Bool) {
  spec moisture = reading(patch.climate.moisture, kind.moisture)
  spec salt = reading(patch.climate.salt, kind.salt)
  spec acidity = reading(patch.climate.acidity, kind.acidity)
  claim match outlook(kind, patch, has_air) {
    :suited | :no_food => moisture == :within and salt == :within and acidity == :within
    :too_dry => moisture == :below
    :too_wet => moisture == :above
    :needs_salt => salt == :below
    :too_salty => salt == :above
    :too_sweet => acidity == :below
    :too_sour => acidity == :above
    :no_air => not has_air
  }
}
