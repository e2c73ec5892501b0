// `stet prove` starts from a file with this very name, and proves each module that it imports. So
// this is only here to bring in the laws that no other module needs.

import ./saving_laws
