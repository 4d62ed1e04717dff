// Where every seed is, at the moment that's on show.
import ./rules/stock { Stock }

pub view Ledger(seeds: Stock) {
  <p class="ledger">
    <span><b>"{seeds.served}"</b>" seeds served"</span>
    <span>" = "<b>"{seeds.dish}"</b>" in the dish"</span>
    <span>" + "<b>"{seeds.cheeks}"</b>" in her cheeks"</span>
    <span>" + "<b>"{seeds.in_piles()}"</b>" in piles"</span>
    <span>" + "<b>"{seeds.eaten}"</b>" eaten"</span>
  </p>
}
