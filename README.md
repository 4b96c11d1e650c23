# netboot
The client side of a small network boot handshake, as a Stet package. SPEC.md describes it, and NOTES.md lists its rules.
