// The table's clock. Everything on the table moves in ticks of one length, whatever the frame rate.

// The cloth's springs would blow up if a tick were much longer.
pub const tick_seconds = 1.0 / 300.0
