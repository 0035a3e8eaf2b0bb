// The assessor's roll, and how its parcels are sorted into groups.
import ./group { Group, Groups, max_groups }
import ./parcel { Parcel, Parcels }

// A parcel, and the name of the group that the assessor's file puts it in.
pub data Listing { group: Text, parcel: Parcel }

pub type Misfit = too_many_groups(count: Int) | too_large(name: Text)

// Sorts parcels into groups with no caps, in order of first appearance.
pub fn groups_of(listings: [Listing]) -> Groups {
  // Each parcel is in just one group, which is the one that it names, and a group has no others.
  claim if succeeds {
    every listing in listings { result.count(group => group.name == listing.group) == 1 }
  }

  claim if succeeds {
    every group in result {
      named = listings.filter(listing => listing.group == group.name)
      group.members is :loaded(own) and own.value == named.map(listing => listing.parcel)
    }
  }

  names = Set.of(listings.map(listing => listing.group)).keys()
  if names.size > max_groups { fail Misfit.too_many_groups(names.size) }

  var groups = List<Group>()
  for at, name in names {
    invariant groups.size == at
      and every i in 0..at { groups[i].id == i and groups[i].name == names[i] }

    listed = listings.filter(listing => listing.group == name).map(listing => listing.parcel)
    parcels = Parcels.of(listed) else fail Misfit.too_large(name)
    groups.push(Group { id: groups.size, name, members: :loaded(Frozen.of(parcels)) })
  }

  groups
}
