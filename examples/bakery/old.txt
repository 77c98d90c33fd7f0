User-agent: *
Disallow: /admin/
