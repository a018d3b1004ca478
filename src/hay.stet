// Accounts for every haystack, from the field to the barn. A stack is one cartload.
import ./farms { Farm }
import ./valley { Cell }

pub type Hay {
  pub readonly stacks: Set<Cell> = Set(),
  // The farms whose cart has a load on it.
  pub readonly loaded: Set<Farm> = Set(),
  // Where a flattened stack still lies, until a new one is raised there.
  pub readonly ruins: Set<Cell> = Set(),
  pub readonly raised: Size = 0,
  pub readonly in_barn: Size = 0,
  pub readonly flattened: Size = 0,
  pub readonly spilled: Size = 0,
}
  // No hay appears or vanishes.
  claim @raised == @stacks.size + @loaded.size + @in_barn + @flattened + @spilled
  // Nothing is taken off the books, and only raising a stack adds to them.
  claim every method { @continues(old self) }
  claim every method except [raise] { @raised == old @raised }
  // Hay reaches the barn only from a cart.
  claim every method except [unload] { @in_barn == old @in_barn }

// Whether all the hay that was counted `before` is still counted.
pub spec fn Hay.continues(self, before: Hay) -> Bool {
  @raised >= before.raised
    and @in_barn >= before.in_barn
    and @flattened >= before.flattened
    and @spilled >= before.spilled
}

pub fn Hay.new() -> Hay { Hay {} }

pub fn Hay.raise(edit self, plot: Cell) {
  if @stacks.has(plot) { return }
  @stacks.add(plot)
  @ruins.swap_remove(plot)
  @raised += 1
}

pub fn Hay.flatten(edit self, cell: Cell) {
  if not @stacks.has(cell) { return }
  @stacks.swap_remove(cell)
  @ruins.add(cell)
  @flattened += 1
}

// Puts the stack at `cell` on the farm's cart, if there is a stack and the cart is empty.
pub fn Hay.load(edit self, farm: Farm, cell: Cell) {
  if @loaded.has(farm) or not @stacks.has(cell) { return }
  @stacks.swap_remove(cell)
  @loaded.add(farm)
}

pub fn Hay.unload(edit self, farm: Farm) {
  claim @in_barn == old @in_barn + if (old @loaded).has(farm) { 1 } else { 0 }
  claim not @loaded.has(farm) and @stacks == old @stacks

  if not @loaded.has(farm) { return }
  @loaded.swap_remove(farm)
  @in_barn += 1
}

pub fn Hay.spill(edit self, farm: Farm) {
  if not @loaded.has(farm) { return }
  @loaded.swap_remove(farm)
  @spilled += 1
}
