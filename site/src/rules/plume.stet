// A plume's ash, charge and heat, and how wind and time change them.
import json { Json }
import ./grid { columns }
import ./route { Resistance }

pub table Ash | resistance: Resistance {
  thin        | 1
  thick       | 3
}

pub type Charge = Int where -9 <= it <= 9

// For how many turns a cell is still hot. A bolt sets it to 3, for its own turn and the next two.
pub type Heat = Int where 0 <= it <= 3

pub table Wind | step: Int {
  left         | -1
  right        | 1
}

pub data Gust { layer: Size, wind: Wind }
pub Gust is Json

pub data Plume { ash: List<Ash>, charges: List<Charge>, heat: List<Heat> }
  where charges.size == ash.size and heat.size == ash.size and ash.size % columns == 0

pub fn Plume.cell_count(self) -> Size { @ash.size }
pub fn Plume.layer_count(self) -> Size { @ash.size / columns }
pub fn Plume.is_clear(self) -> Bool { @charges.all(charge => charge == 0) }

// The positive charge that's still to be canceled.
pub fn Plume.charge_left(self) -> Int { @charges.sum(charge => max(charge, 0)) }

pub fn Plume.resistance_at(self, cell: Size) -> Resistance {
  require cell < @cell_count()

  if @heat[cell] > 0 { 0 } else { @ash[cell].resistance }
}

pub fn Plume.resistances(self) -> List<Resistance> {
  claim result.size == @cell_count()
  claim every cell in 0..result.size {
    result[cell] == if @heat[cell] > 0 { 0 } else if @ash[cell] == :thin { 1 } else { 3 }
  }

  List.filled_by(@cell_count(), cell => @resistance_at(cell))
}

// Where a gust takes what's in a cell. What leaves one end of the layer comes in at the other.
pub spec fn Gust.carries(self, cell: Size) -> Int {
  if grid.layer_of(cell) != @layer { return cell }
  @layer * columns + (grid.column_of(cell) + @wind.step + columns) % columns
}

// Ash and charge ride the wind, while a hot channel stays where it was struck.
pub fn Plume.blown(self, gust: Gust) -> Plume {
  require gust.layer < @layer_count()
  claim result.heat == @heat
  claim every cell in 0..@cell_count() {
    result.ash[gust.carries(cell)] == @ash[cell]
      and result.charges[gust.carries(cell)] == @charges[cell]
  }

  claim result.charges.sum() == @charges.sum()

  var ash = @ash, charges = @charges
  first = gust.layer * columns
  last = first + columns - 1
  (leaving, entering) = if gust.wind == :left { (first, last) } else { (last, first) }
  wrapped_ash = ash.remove(leaving)
  wrapped_charge = charges.remove(leaving)
  ash.insert(entering, wrapped_ash)
  charges.insert(entering, wrapped_charge)
  Plume { ash, charges, heat: @heat }
}

pub fn Plume.cooled(self) -> Plume {
  claim result.ash == @ash and result.charges == @charges
  claim every cell in 0..@cell_count() { result.heat[cell] == max(@heat[cell] - 1, 0) }

  Plume { ..self, heat: @heat.map(turns => Heat(max(turns - 1, 0))) }
}
