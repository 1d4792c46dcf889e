# spotter
Finds money amounts in streaming statement text, and settles whether dots and commas mark thousands
or decimals from evidence in the same document.
