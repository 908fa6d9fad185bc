# Font updates that move text

An HTTP service that publishes font revisions with notes on their spacing, and shows each customer
whether an update would alter their saved layouts.
