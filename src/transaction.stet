// A purchase as the service keeps it.
import ./purchase { Purchase }

pub data Transaction { purchase: Purchase, at: Moment }
