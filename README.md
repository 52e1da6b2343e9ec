# Campsite arrival gate
A TCP server that tells a campground's gate cameras whether to admit each license plate. It answers from its own saved copy of the reservations, so it works while the link to the booking office is down.
