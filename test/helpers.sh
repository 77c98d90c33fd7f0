# What the scripts in this folder share.

# Prints a list of 10,000 pages, in 100 sections.
pages() { awk 'BEGIN { for (n = 0; n < 10000; n++) print "/section-" n % 100 "/product-" n }'; }

# Prints a User-agent line for each name.
agents() { printf 'User-agent: %s\n' "$@"; }
