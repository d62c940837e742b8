https://page.test/?table=%7B%22definitions%22%3A%5B%7B%22name%22%3A%22status%22%2C%22kind%22%3A%22text%22%2C%22is_required%22%3Afalse%7D%2C%7B%22name%22%3A%22age%22%2C%22kind%22%3A%22whole%22%2C%22is_required%22%3Atrue%2C%22lowest%22%3A18%2C%22highest%22%3A120%7D%2C%7B%22name%22%3A%22weight%22%2C%22kind%22%3A%22one_decimal%22%2C%22is_required%22%3Afalse%7D%2C%7B%22name%22%3A%22salary%22%2C%22kind%22%3A%22two_decimals%22%2C%22is_required%22%3Afalse%7D%5D%7D&original=%28status%20%3D%20%27open%27%20AND%20salary%20%3E%2010.5%29%20OR%20%28status%20%3D%20%27open%27%20AND%20salary%20%3E%2020%29&rewrite=%28salary%20%3E%2010.5%20AND%20status%20%3D%20%27open%27%29