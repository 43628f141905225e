// A number of helpers and of open files, such as those that a service holds or has gained.
import ./meter { Resource, Sample }

pub data Counts { helpers: Size = 0, files: Size = 0 }

pub fn Counts.of(sample: Sample) -> Counts {
  helpers = sample.held.count(resource => resource is :helper(_, _))
  Counts { helpers, files: sample.held.size - helpers }
}

pub fn Counts.is_within(self, limit: Counts) -> Bool {
  @helpers <= limit.helpers and @files <= limit.files
}

pub fn Counts.add(edit self, resource: Resource) {
  match resource {
    :helper(_, _) => @helpers += 1
    :file(_, _) => @files += 1
  }
}

pub fn Counts.plus(self, other: Counts) -> Counts {
  Counts { helpers: @helpers + other.helpers, files: @files + other.files }
}

pub fn Counts.max(self, other: Counts) -> Counts {
  Counts { helpers: max(@helpers, other.helpers), files: max(@files, other.files) }
}

pub fn Counts.min(self, other: Counts) -> Counts {
  Counts { helpers: min(@helpers, other.helpers), files: min(@files, other.files) }
}

pub fn Counts.beyond(self, usual: Counts) -> Counts {
  Counts { helpers: max(@helpers - usual.helpers, 0), files: max(@files - usual.files, 0) }
}
