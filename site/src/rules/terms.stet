import ./amounts { Amount, Rate }

// What every bill in a city depends on, whichever rate is set. This year's rate is passed beside
// them, since it's what the searches, the chart and the slider vary. `minimum` is this year's
// minimum bill, which is zero if there's none.
pub data Terms { last_rate: Rate, minimum: Amount = 0 }

pub fn Terms.without_minimum(self) -> Terms {
  claim result.last_rate == @last_rate and result.minimum == 0

  Terms { ..self, minimum: 0 }
}
