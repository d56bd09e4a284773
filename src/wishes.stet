// What a shopper is looking for.
import ./garments { Label, Listing }
import ./money { Price }

pub const max_wishes = 6
pub const max_sizes = 10

// A garment with all of these tags, in any of these sizes. With no sizes, every size will do.
pub data Wish { tags: List<Label>, sizes: List<Label> = [] }
  where 1 <= tags.size <= garments.max_tags and sizes.size <= max_sizes

// A bundle has to fill at least `enough` of the wishes, for a total of at most `budget`.
pub data WishList { wishes: List<Wish>, enough: Int, budget: Price }
  where 1 <= enough <= wishes.size <= max_wishes

pub fn Wish.is_filled_by(self, listing: Listing) -> Bool {
  claim result == fills(listing, self)

  (@sizes.is_empty() or @sizes.has(listing.size)) and @tags.all(tag => listing.tags.has(tag))
}

pub spec fn fills(listing: Listing, wish: Wish) -> Bool {
  every tag in wish.tags { listing.tags.has(tag) }
    and (wish.sizes.size == 0 or any size in wish.sizes { size == listing.size })
}
