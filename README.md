# Play-by-play score server
A TCP server for an amateur baseball tournament, as SPEC.md describes.
