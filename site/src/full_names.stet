// A buyer's or a farm's name with its place, from the details that the server lists.
import ../../share/names { with_place }
import ../../src/buyers { BuyerDetails }
import ../../src/farms { FarmDetails }

pub fn buyer_name(buyer: BuyerDetails) -> Text { with_place(buyer.name, buyer.town) }

pub fn farm_name(farm: FarmDetails) -> Text { with_place(farm.name, farm.region) }
