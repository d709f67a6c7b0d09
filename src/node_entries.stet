// How a node runs its directory: it tells it the pointers, and does its lookups and its sending.
part of node

fn Node.serve(edit self, errand: Errand) -> Receipt? {
  // A leaver needs to know whom this node has passed over, which its list doesn't show yet.
  if errand is :bequeath(_, _) and @successors.is_searching() {
    @directory.serve(errand, @successors.prospects())
  } else {
    @directory.serve(errand, @successors.list)
  }
}

// If one of these lookups is lost, the entry is soon a stray again.
fn Node.repair_entries(edit self) {
  claim @is_sound_routing(old self)

  next = if @successors.standing is :linked { @successors.next() } else { none }
  for key in @directory.on_round(Neighbors { previous: @probers.predecessor, next }) {
    lookup = @new_lookup(key, :repair)
    @route(lookup, [])
  }
}

fn Node.do_chores(edit self) {
  claim @successors == old @successors
  claim @is_sound_step(old self)

  while @directory.next_chore(@successors.list) is some(chore) {
    match chore {
      :ask(peer, errand) => @outbox.request(peer, :errand(errand))
      :tell(ticket, ending) => @outbox.note(ticket, :ended(ending))
      :took(entry) => @outbox.took(entry)
    }
  }
}
