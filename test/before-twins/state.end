
3249351597 108745 322 2 5040
