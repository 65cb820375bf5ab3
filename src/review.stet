// A plan's racks, each with the verdict on it.
import ./calibers { AimAngle }
import ./checking { Fault }
import ./fallout { Setup }
import ./plan { Plan, has_distinct_names }
import ./safety { is_safe }
import ./site { Site }
import ./statements { Rack }
import ./tilting { has_remedy, is_nearest_remedy }

// Who chose a rack's setup: the plan, the search for an angle, or the designer in their editor.
pub type Status = as_planned | tilted(from: AimAngle) | corrected

pub data Entry { rack: Rack, faults: List<Fault>, status: Status = :as_planned }

pub fn Entry.passes(self) -> Bool { @faults.is_empty() }

pub type Review { pub readonly site: Site, pub readonly entries: List<Entry> }
  claim @entries.size > 0
  // No verdict is out of date.
  claim every entry in @entries { entry.passes() == is_safe(entry.rack.setup, @site) }
  // A name in a draft can only mean one rack.
  claim has_distinct_names(@entries.map(entry => entry.rack))

pub fn Review.new(plan: Plan) -> Review {
  proved require plan.racks.size > 0 and has_distinct_names(plan.racks)
  claim result.site == plan.site
  claim result.entries.map(entry => entry.rack) == plan.racks

  entries = plan.racks.map(rack => Entry { rack, faults: checking.faults(rack.setup, plan.site) })
  Review { site: plan.site, entries }
}

// Whether `later` has the same site and the same racks as `earlier`, in the same order, and each
// rack that passed is exactly as it was.
pub spec fn preserves(earlier: Review, later: Review) -> Bool {
  later.site == earlier.site
    and later.entries.size == earlier.entries.size
    and every i, entry in earlier.entries {
      later.entries[i].rack.name == entry.rack.name
        and (not is_safe(entry.rack.setup, earlier.site) or later.entries[i] == entry)
    }
}

// Whether `later` is what tilting should make of `earlier`. If that fails and a whole angle would
// let it pass, it has the nearest such angle, and is marked with the one that it had.
spec fn is_after_tilting(earlier: Entry, later: Entry, site: Site) -> Bool {
  planned = earlier.rack.setup
  if is_safe(planned, site) or not has_remedy(planned, site) { return later == earlier }

  angle = later.rack.setup.angle
  later.rack == Rack { ..earlier.rack, setup: Setup { ..planned, angle } }
    and is_nearest_remedy(angle, planned, site)
    and later.status == :tilted(planned.angle)
}

pub spec fn is_tilting_of(earlier: Review, later: Review) -> Bool {
  preserves(earlier, later) and every i, entry in earlier.entries {
    is_after_tilting(entry, later.entries[i], earlier.site)
  }
}

// Gives each failing rack the nearest whole angle at which it passes, if there is one.
pub fn Review.tilt(edit self) {
  // A rack behind a bare spectator line could be made to pass by aiming it into the audience.
  proved require @site.shows_every_crowd()
  claim is_tilting_of(old self, self)

  // The harm that must never happen: a rack is moved or turned, or is given an unsafe angle.
  claim every i, entry in old @entries {
    setup = @entries[i].rack.setup
    Setup { ..setup, angle: entry.rack.setup.angle } == entry.rack.setup
      and (setup == entry.rack.setup or is_safe(setup, @site))
  }

  @entries = @entries.map(entry => entry.tilted(@site))
}

fn Entry.tilted(self, site: Site) -> Entry {
  if @passes() { return self }
  angle = tilting.nearest_angle(@rack.setup, site) else return self
  rack = Rack { ..@rack, setup: Setup { ..@rack.setup, angle } }
  Entry { rack, faults: [], status: :tilted(@rack.setup.angle) }
}

// Gives each failing rack the setup that's under its name, if any, and checks it again.
pub fn Review.correct(edit self, setups: Map<Text, Setup>) {
  claim preserves(old self, self)
  claim every i, entry in old @entries {
    if not entry.passes() {
      @entries[i].rack.setup == (setups.get(entry.rack.name) else entry.rack.setup)
    }
  }

  @entries = @entries.map(entry => entry.corrected(setups, @site))
}

fn Entry.corrected(self, setups: Map<Text, Setup>, site: Site) -> Entry {
  setup = setups.get(@rack.name) else return self
  if @passes() or setup == @rack.setup { return self }
  Entry { rack: Rack { ..@rack, setup }, faults: checking.faults(setup, site), status: :corrected }
}

pub fn Review.all_pass(self) -> Bool {
  claim result == every entry in @entries { is_safe(entry.rack.setup, @site) }

  @entries.all(entry => entry.passes())
}

pub fn Review.failing(self) -> List<Entry> {
  claim every entry in result { @entries.has(entry) and not is_safe(entry.rack.setup, @site) }
  claim every entry in @entries { is_safe(entry.rack.setup, @site) or result.has(entry) }

  @entries.filter(entry => not entry.passes())
}

pub fn Review.layout(self) -> Plan {
  claim result.site == @site and result.racks == @entries.map(entry => entry.rack)

  Plan { site: @site, racks: @entries.map(entry => entry.rack) }
}
