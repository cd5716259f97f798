
44421834 67061 186 2 5343
