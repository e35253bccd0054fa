// A bar as long as a specimen's original material, with a mark at the halfway point.
import ../../share/material { Mass, Stock, mg }

// From the left, it has what would remain, what's asked for, and what has already gone.
pub view Gauge(stock: Stock, asked: Mass = 0, has_key: Bool = false, is_taken: Bool = false) {
  live sample: Mass = min(asked, stock.remaining)
  live left = Stock { original: stock.original, remaining: stock.remaining - @sample }
  live gone = stock.original - stock.remaining

  fn percent_of(mass: Mass) -> F64 { F64(mass) * 100.0 / F64(stock.original) }

  <div class="gauge" class.low={not @left.has_half()} class.large={has_key}>
    <div class="track" role="img" aria-label="{mg(@left.remaining)} of {mg(stock.original)}">
      <span class="kept" style.width="{percent_of(@left.remaining)}%"></span>
      if @sample > 0 {
        <span class="asked" style.width="{percent_of(@sample)}%"></span>
      }
    </div>
    if has_key {
      <ul class="key">
        <li>
          <i class="kept"></i>
          if asked == 0 { "Remains" } else if is_taken { "Left" } else { "Would remain" }
        </li>
        if @sample > 0 { <li><i class="asked"></i>"This request"</li> }
        if @gone > 0 { <li><i class="gone"></i>"Already deducted"</li> }
      </ul>
    }
  </div>
}
