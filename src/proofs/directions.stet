// Why entering one side of a dispute again can't make the other win.
part of directions

// If every order entered since `theirs`, or without knowing of it, leads to one other address, then
// letters go there or are held, whatever the dates.
pub proof fn confirmed_side_never_loses(
  in_force: [Order],
  address: Str,
  ours: Order,
  theirs: Order,
) {
  spec leaving = contenders(in_force, address)

  require leaving.has(ours), leaving.has(theirs)
  require are_concurrent(ours, theirs), ours.form.to != theirs.form.to
  require every other in leaving {
    other == theirs
      or (other.form.to == ours.form.to and not theirs.knew_of(other))
      or (outranks(ours, other) and outranks(theirs, other))
  }

  claim if direction_at(in_force, address) is :forward(chosen) | :keep(chosen) {
    chosen.form.to == ours.form.to
  }

  unaware = leaving.filter(order => order.form.to == ours.form.to and are_concurrent(order, theirs))
  prove unaware.has(ours)
  if is_leading(in_force, theirs) and unaware.max_by(rank) is some(side) {
    prove every newer in in_force { not withdraws(newer, side, theirs) }
    prove are_in_dispute(in_force, side, theirs)
  }
}
