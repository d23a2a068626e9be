D‹.мбLЗЯЭ+і&y[ЬF—FдЉЕ'члт›1xЖФЪдґ