part of unrounded

proof fn early_is_plain(early: [Amount], flour: Int) {
  claim early.sum(it => exact_amount(it, flour))
    == whole * early.sum(it => it.fixed() else 0)
      + flour * early.sum(it => if it is :share(share) { share } else { 0 })

  if early.size > 0 { early_is_plain(early[..early.size - 1], flour) }
}

proof fn cancels(part: Int, all: Int) {
  require all > 0
  claim (part * pure).floor_div(all * pure) == part.floor_div(all)
}
