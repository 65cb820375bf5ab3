// A plan's racks, each with the verdict on it.
import ./plan { Plan }
import ./safety { Fault, is_safe }
import ./site { Site }
import ./statements { Rack }

pub data Entry { rack: Rack, faults: List<Fault> }

pub fn Entry.passes(self) -> Bool { @faults.is_empty() }

pub type Review { pub readonly site: Site, pub readonly entries: List<Entry> }
  // No verdict is out of date.
  claim every entry in @entries { entry.passes() == is_safe(entry.rack.setup, @site) }

pub fn Review.new(plan: Plan) -> Review {
  claim result.site == plan.site
  claim result.entries.map(entry => entry.rack) == plan.racks

  entries = plan.racks.map(rack => Entry { rack, faults: safety.faults(rack.setup, plan.site) })
  Review { site: plan.site, entries }
}

pub fn Review.all_pass(self) -> Bool {
  claim result == every entry in @entries { is_safe(entry.rack.setup, @site) }

  @entries.all(entry => entry.passes())
}

pub fn Review.failing(self) -> List<Entry> {
  claim every entry in result { @entries.has(entry) and not is_safe(entry.rack.setup, @site) }
  claim every entry in @entries { is_safe(entry.rack.setup, @site) or result.has(entry) }

  @entries.filter(entry => not entry.passes())
}

pub fn Review.layout(self) -> Plan {
  claim result.site == @site and result.racks == @entries.map(entry => entry.rack)

  Plan { site: @site, racks: @entries.map(entry => entry.rack) }
}
