# inherit

Lists that are derived from a base list by local changes, and keep following the base as it's edited.
