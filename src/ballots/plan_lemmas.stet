// Shows that a precinct's part of a plan loses none of the precinct's listings.
part of plan

// Leaving out the styles that a precinct doesn't use loses none of its listings.
proof fn used_styles_hold_precinct(own: [Style], styles: [Style], precinct: Text) {
  spec used = styles.filter(style => style.is_used_in(precinct))

  require own.size == used.size
  require every at, style in own {
    style.splits == used[at].splits.filter(listing => listing.precinct == precinct)
  }

  claim own.flat_map(style => style.splits)
    == styles.flat_map(style => style.splits).filter(listing => listing.precinct == precinct)

  if styles.last() is some(last) {
    spec rest = if last.is_used_in(precinct) { own[..own.size - 1] } else { own }
    used_styles_hold_precinct(rest, styles[..styles.size - 1], precinct)
  }
}
