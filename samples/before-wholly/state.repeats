g…|âJ½è*j¤ šôO“M«üÍ›=	”©»ˆôøþMãƒK®ƒ