// How much one person may add to the store in a day.
