// A bounded outbox for a ship's satellite link. The daemon that calls it keeps the radio, the clock
// and the payload files, and the outbox decides what to keep and what to send.
