# rangepicks
An editable ordered collection that draws weighted random entries from any union of key ranges, without visiting the entries in between.
