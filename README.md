# First Birthday Photo Pool

An HTTP drop box that pools guests' party photos, and builds a thank-you selection for each household.
