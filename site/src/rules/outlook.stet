// The ministry's two futures with no donation: at its own forecast, and at the slower use that the
// donor allows for.
import ./calendar { Calendar }
import ./margins { Margins }
import ./ministry
import ./stockpile { Stockpile }

pub type Outlook { pub readonly forecast: Stockpile, pub readonly slower: Stockpile }
  // So a plan that's safe at the slower use is safe at the forecast too.
  claim @forecast.is_no_slower_than(@slower)

pub fn Outlook.new(calendar: Calendar, margins: Margins = Margins {}) -> Outlook {
  claim result.forecast == ministry.stockpile(calendar)
  claim result.slower
    == if margins.slow_any_use() { ministry.stockpile(calendar, margins) } else { result.forecast }

  forecast = ministry.stockpile(calendar)
  if not margins.slow_any_use() { return Outlook { forecast, slower: forecast } }
  Outlook { forecast, slower: ministry.stockpile(calendar, margins) }
}
