// The swaps that can still be taken back. Nothing here knows who is under a hat.
import server/store
import ./hats { Hat }

// `partners` has the other hat in each hat's last swap. That one may have been swapped again since.
pub type Swaps { partners: Map<Hat, Hat> = Map() }

pub Swaps is store.Row

pub fn Swaps.new() -> Swaps { Swaps {} }

// The hat that this one was last swapped for.
pub fn Swaps.partner_of(self, hat: Hat) -> Hat? { @partners.get(hat) }

pub fn Swaps.add(edit self, first: Hat, second: Hat) {
  @partners[first] = second
  @partners[second] = first
}

// The partner keeps any swap that it has made with another hat since.
pub fn Swaps.remove(edit self, hat: Hat) {
  partner = @partners.swap_remove(hat) else return
  if @partners.get(partner) == hat { @partners.swap_remove(partner) }
}

// For a town that was saved with only one side of a swap.
pub fn Swaps.restore(edit self, hat: Hat, partner: Hat) { @partners[hat] = partner }
