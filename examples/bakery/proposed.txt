User-agent: *
Disallow: /admin/

User-agent: Googlebot
Disallow: /café/*.pdf$
