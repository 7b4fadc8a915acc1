# Factory Signal Survey

An HTTP service that outlines weak radio coverage along a factory's cart routes. See SPEC.md.
