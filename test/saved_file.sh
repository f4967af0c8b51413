#!/bin/sh
# A published episode has to keep drawing the same pixels, whatever changes in the encoder. This one
# has two strips, with flats, straight gradients, glows, patches and soft-edged ink.
set -eu

base64 -d > saved.cmf <<END
Q01GMWAAIAAAABQAAuvlzH4nAAAAIAAAAPMwbsMDAMg8PAruBypCUm+elJBcC6ACOAA2+dxacm+Q
wTVXeH/wMpBx4QCdJY6Kgu1uz1LqPJ2HvohBTAX9SXR27z8rJ73LnOZtJl4AAAAZAAAAvLd8NQMA
yDw8CuwHID5cdJSak1YLoAIXDDbbw2ZUV5vBNU/w+6wW7O0TiMfaSGQNlGYjuau1ERourD7tl3Tk
/dJAnb5vdHOA3O2B3hD38hnKTbn69uz4EFFGEQhK8McOdwB9O26MjSfIZhyuDZUzF/f4blhIK5TY
7sUj
END

"$PROGRAM" decode saved.cmf -o page.ppm
"$PROGRAM" decode saved.cmf --layer ink -o ink.pam
test "$(cksum < page.ppm)" = "2073482815 9229"
test "$(cksum < ink.pam)" = "2123851218 12355"
