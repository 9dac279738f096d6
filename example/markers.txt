Copyright
©
SPDX-License-Identifier
GPL
MIT License
