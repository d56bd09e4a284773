# Worth the Shipping Together

A secondhand clothing broker. It tells a shopper when one seller's listings add up to an affordable
bundle from their wish list. So far, sellers can sign in and list garments.
