// Finds short, durable selectors for chosen elements of a page.

import ./src/css_text
